// Links that take someone through the cells that need them, one after another.
import icons { Icon }
import ../../share/outcomes { Place }
import ./squares { Square, cell_address }

table Queue  | title: Str {
  review     | "Next to review"
  objections | "Next objection"
  blanks     | "Next blank"
}

fn Queue.has(self, square: Square) -> Bool {
  match self {
    :review => square.proposed.any(it => it.awaits_me)
    :objections => square.proposed.any(it => it.is_mine and it.is_objected)
    :blanks => square.standing() is :blank
  }
}

// Each link goes on from the `current` cell in reading order, and round to the top again.
pub view NextLinks(id: Text, squares: List<Square>, current: Place? = none) {
  live here = squares.find_where(square => square.place == current)
  live others = if @here is some(at) { squares[at + 1..] + squares[..at] } else { squares }

  <div class="row next-links">
    for queue in Queue.all {
      waiting = @others.filter(square => queue.has(square))
      next = waiting.first() else continue
      <a class="button small" href={cell_address(id, next.place)} aria-label={queue.title}>
        "{queue.title} ({waiting.size})"<Icon name={icons.chevron_right}/>
      </a>
    }
  </div>
}
