.fields { display: grid; grid-template-columns: 1fr 1fr; gap: 0.5rem }
label { font-size: 0.8rem; font-weight: normal }
