// What a change of date does, since the program may be left open past midnight.
part of app

pub fn App.set_today(edit self, today: Day) {
  claim @book == old @book
  claim never uses files

  // An early check-in is never confirmed on another day than the one that it was asked about.
  claim if today != old @today { @mode is not :confirming(:check_in_early(_)) }

  // A cursor that's shown on today follows it, and one on any other night stays there.
  spec was_shown = (old self).shown_night()
  claim if old @mode is :browsing | :housekeeping | :waiting_list(_) {
    @shown_night() == if was_shown == old @today { today } else { was_shown }
  }

  // A key that arrives with the new day acts on the stay that it was aimed at.
  claim if old @mode is not :approving(_, _) {
    @cursor.night == old @cursor.night and @cursor.room == old @cursor.room
  }

  if today == @today { return }
  @cursor.follow_date(@today, today, @mode.holds_cursor())
  @today = today
  @verdicts = waiting.judge(@book, today)
  match copy @mode {
    :confirming(:check_in_early(_)) => @drop_early_check_in()
    :approving(shown, origin) => @review_proposal(shown, origin)
    else => {}
  }
}

fn App.drop_early_check_in(edit self) {
  @mode = :browsing
  @complain("The date has changed, so that check-in wasn't done.")
}

// Works the offers out again, and leaves a search whose entry or offer no longer stands.
fn App.review_proposal(edit self, take shown: Proposal, take origin: Origin) {
  if origin.entry is some(entry) and @book.waiting[entry].has_lapsed(@today) {
    @mode = :waiting_list(entry)
    return @complain("The date has changed, and that entry has lapsed.")
  }

  shown.find_offers(@book, @today)
  has_begun = shown.request.visit(@book).arrival < @today
  if origin.refused is not none and (has_begun or shown.offers is not none) {
    @go_back()
    return @complain("The date has changed, and that offer no longer stands.")
  }

  @mode = :approving(shown, origin)
}
