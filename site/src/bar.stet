// A bar that's shared out among votes, in proportion to their sizes.
import ../../share/votes { Choice }

pub data Part { side: Choice, size: Int }

pub view Bar(parts: List<Part>) {
  <svg
    class="bar"
    viewBox="0 0 {parts.sum(it => it.size)} 1"
    preserveAspectRatio="none"
    aria-hidden="true"
  >
    for i, part in parts key i {
      <rect class={part.side.name} x={parts[..i].sum(it => it.size)} width={part.size} height="1"/>
    }
  </svg>
}
