// The screen is kept in the query string, so that any host can serve the page, from any folder.
import router

pub table Screen | label: Str {
  swap           | "Next swap"
  squad          | "Squad"
}

pub live current = Screen.from_name(router.query("screen") else "") else Screen.swap

pub fn Screen.address(self) -> Href { "?screen={@name}" }
