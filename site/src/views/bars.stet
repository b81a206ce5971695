// The piece that the drawings of time are made from.
import ../rules/calendar { Period }

// A box that covers `period`, in a parent whose width stands for `span`.
pub view Bar(period: Period, span: Period, children: view(), ...div) {
  <div
    style.position="absolute"
    style.left="{percent(period.first - span.first, span)}%"
    style.width="{percent(period.days(), span)}%"
    ...
  >
    children()
  </div>
}

fn percent(days: Int, span: Period) -> F64 { F64(days * 10_000 / span.days()) / 100.0 }
