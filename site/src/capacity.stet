// Draws each of a checklist's places, so that the room that's left can be seen at a glance.
pub view Capacity(taken: Int, maximum: Int) {
  <div class="row capacity">
    <span class="slots" aria-hidden="true">
      for place in 0..maximum { <span class="slot" class.taken={place < taken}></span> }
    </span>
    <small class="muted">"{taken} of {maximum} lines"</small>
  </div>
}
