// Which case is open for reading, and the links that open one.
import ../reports/reports { library }
import ./replay

// The cases that she has followed links through, with the one that's showing last.
var trail = List<Text>()

pub live current = @trail.last()
pub live previous = if @trail.size > 1 { some(@trail[@trail.size - 2]) } else { none }

pub fn open(id: Str) {
  replay.pause()
  if @current != id { @trail.push(id) }
}

pub fn go_back() { _ = @trail.pop() }

pub fn close() { @trail = [] }

pub view CaseLink(id: Str, is_short: Bool = false) {
  case = library.case(id)

  <button class="case-link plain" on.click={open(id)}>
    if is_short { {case.party()} } else { {case.name} }
  </button>
}
