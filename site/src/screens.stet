// The screen is kept in the query string, so that any host can serve the page, from any folder.
import router
import ./rules/session { SessionId }

pub table Screen | label: Str {
  swap           | "Next swap"
  effects        | "Effects"
  log            | "Log"
  squad          | "Squad"
}

pub live current = Screen.from_name(router.query("screen") else "") else Screen.swap

pub fn Screen.address(self) -> Href { "?screen={@name}" }

pub live open_session = router.query("session")?.to_int().map(number => SessionId(number))

pub fn address_of(session: SessionId) -> Href { "?screen=log&session={Int(session)}" }
