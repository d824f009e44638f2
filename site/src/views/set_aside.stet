// Tells the coach that some times are missing from the figures, and where to find them.
import locale
import ../rules/far_out { set_aside_in }
import ../screens
import ../store

pub view SetAsideNotice() {
  live set_aside = set_aside_in(store.book.sessions_by_date())

  if @set_aside.count > 0 {
    <div class="alert warning row set-aside">
      <p>
        <strong>"{@set_aside.count.with_noun("time is", "times are")} set aside"</strong>
        " as far out, and won't count until confirmed or corrected."
      </p>
      for session in @set_aside.sessions {
        <a href={screens.address_of(session.id)}>
          {locale.date(session.date)}
          if not session.note.is_blank() { " · {session.note}" }
        </a>
      }
    </div>
  }
}
