import ./picture { Picture }

// Reads a picture whose lanes are separated by slashes, such as "Y.G/.B".
pub fn drawn(lanes: Str) -> Picture {
  Picture.from_lines(lanes.split('/').map(lane => Text(lane))) else panic("that isn't a picture")
}
