.stage {
  display: block;
  width: 100%;
  height: 100%;
  background: #120a22;
  user-select: none;
  touch-action: none;
}
