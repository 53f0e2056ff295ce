// How one cook has done at one order, in a few words.
import icons { Icon }

// A time gets a star if it's the `best_possible`.
pub view ResultBadge(attempts: Int, best_minutes: Int?, best_possible: Int? = none) {
  if best_minutes is some(minutes) {
    <span class="badge success">
      if minutes == best_possible {
        <span role="img" aria-label="Best possible">
          <Icon name={icons.star} style.fill="currentColor"/>
        </span>
      }
      "Clean in {minutes} min"
    </span>
  } else if attempts > 0 {
    <span class="badge warning">"Not clean yet"</span>
  } else {
    <span class="badge">"Not tried"</span>
  }
}
