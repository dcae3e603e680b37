// Words the questions that the host answers with y or n.
import ../app { App, Question, Unsaved }
import ../names
import ./panels

pub fn about_change(app: App, question: Question, columns: Size) -> Text {
  match question {
    :cancel(index) => "Cancel {app.book.stays[index].visit.title()}, and remove the stay?"
    :check_in_early(index) => {
      visit = app.book.stays[index].visit
      nights = (visit.arrival - app.today).with_noun("night", "nights")
      "Check in {visit.title()} today, {nights} early?"
    }
    :check_out(index) => {
      visit = app.book.stays[index].visit
      freed = visit.departure - visit.departure_if_leaving(app.today)
      early = if freed > 0 {
        " That's early, and frees {freed.with_noun("night", "nights")}."
      } else {
        ""
      }

      "Check out {visit.title()}?{early}"
    }
    :remove_entry(entry) => {
      visit = app.book.waiting[entry].visit
      rest = " ({visit.dates()}) off the waiting list?"
      names.fit("Take ", visit.guest, rest, columns - panels.list_margins)
    }
  }
}

pub fn about_quitting(unsaved: Unsaved) -> Text {
  remedy = match unsaved {
    :conflict(_) => "move book.json away"
    :save_failed(_) => "mend what stopped the save"
  }

  """
    The book on the screen isn't saved. Quit anyway?
    {unsaved.explain()}
    To keep the book, press n, {remedy}, and press q again.
    """
}
