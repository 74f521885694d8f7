// The station's parts and the wires between them, read from lines such as `fader cd-fader -> desk`.
import ./lines { Line }

pub type Kind = player | mic | fader | mixer | switch | stream

// A position in `Wiring.parts`.
pub type PartId = Size

pub data Part { name: Text, kind: Kind }

// Sound travels along a wire in one direction.
pub data Wire { source: PartId, target: PartId }

// Every station has a stream, so the file doesn't declare it.
pub const stream: PartId = 0

// Wires may form loops, as they do when each studio has the other on a fader.
pub type Wiring {
  pub readonly parts: List<Part> = [Part { name: "stream", kind: :stream }],
  pub readonly wires: List<Wire> = [],
}
  claim stream < @parts.size
  claim every wire in @wires { wire.source < @parts.size and wire.target < @parts.size }
  claim every wire in @wires {
    @parts.get(wire.target) is some(part) and part.kind is not :player | :mic
  }

pub fn Wiring.find(self, name: Str) -> PartId? { @parts.find_where(part => part.name == name) }

// Finds the part that a line names.
pub fn Wiring.look_up(self, name: Str, line: Line) -> PartId {
  @find(name) else fail line.mistake("the wiring has no part called \"{name}\"")
}

type Declaration { line: Line, part: Part, targets: List<Str> }

fn is_name(word: Str) -> Bool {
  not word.is_empty()
    and not word.contains("->")
    and word.chars.all(c => not c.is_space() and not c.is_unsafe_to_print() and c != ',')
}

fn parse_declaration(line: Line) -> Declaration {
  (head, tail) = line.text.cut_text("->")
  (kind_word, name) = lines.first_word(head.trim())
  kind = Kind.from_name(kind_word)
    else fail line.mistake("a line must begin with player, mic, fader, mixer or switch")
  if kind is :stream {
    fail line.mistake("the stream is built in, so don't declare it")
  }

  targets = if tail is some(list) { list.split(',').map(word => word.trim()) } else { List<Str>() }
  if not is_name(name) or not targets.all(target => is_name(target)) {
    fail line.mistake("expected KIND NAME, or KIND NAME -> NAME, NAME, ...")
  }

  Declaration { line, part: Part { name, kind }, targets }
}

fn Wiring.add_part(edit self, part: Part, line: Line) {
  if @find(part.name) is not none {
    fail line.mistake("there is already a part called \"{part.name}\"")
  }

  @parts.push(part)
}

fn Wiring.add_wire(edit self, source_name: Str, target_name: Str, line: Line) {
  source = @look_up(source_name, line)
  target = @look_up(target_name, line)
  kind = @parts[target].kind
  if kind is :player | :mic {
    fail line.mistake("{target_name} is a {kind.name}, so nothing can be wired into it")
  }

  @wires.push(Wire { source, target })
}

pub fn parse(contents: [u8]) -> Wiring {
  declarations = lines.of(contents).map(line => parse_declaration(line))

  // The parts come first, since a wire may lead to one that's declared further down.
  var wiring = Wiring {}
  for declaration in declarations { wiring.add_part(declaration.part, declaration.line) }
  for declaration in declarations {
    for target in declaration.targets {
      wiring.add_wire(declaration.part.name, target, declaration.line)
    }
  }

  wiring
}
