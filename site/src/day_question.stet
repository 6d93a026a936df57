// Asking whether a day long ago is the one that was meant.
import calls { CallError }
import locale
import time { Date }
import widgets/dialog
import ../../share/old_days { unconfirmed_day }

// Calls `save` with no day confirmed. If the server wants that, this asks, and calls it again with
// the day. Returns whether it was saved.
pub fn save_or_ask(day: Date?, save: fn(Date?) fails CallError) -> Bool {
  await save(none) catch e {
    if e.code != unconfirmed_day { fail e }
    doubted = day else fail e

    // With `is_destructive`, pressing Enter out of habit declines.
    is_meant = await dialog.confirm(
      "Is {locale.date(doubted)} the right day?",
      detail: e.message,
      accept: "Yes, that's the day",
      decline: "Change the day",
      is_destructive: true,
    )
    if not is_meant { return false }
    await save(doubted)
  }

  true
}
