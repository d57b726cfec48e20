// What several modules' tests need.
import ./devices { Device }
import ./sources { Source }

pub fn device(id: Str) -> Device { Device.parse(id) else panic("not an identifier") }

pub fn source(lines: [Text], name: Str = "list") -> Source {
  Source { name, lines: lines.map(line => copy line.bytes) }
}
