// The large picture of the section on the avenue.
import ./avenue { Avenue }
import ./painting { Painting }

pub view Stage() {
  <svg class="stage" viewBox="-1.5 -2.3 23 16.6" role="group" aria-label="The avenue">
    <Avenue travelled={0.0}/>
    <Painting/>
  </svg>
}
