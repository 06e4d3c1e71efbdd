// Which of the page's two screens is showing.
import ./player

pub table Screen | label: Str {
  avenue         | "Avenue"
  cards          | "Cards"
}

pub var current = Screen.avenue

pub fn open(screen: Screen) {
  player.stop()
  @current = screen
}
