// The way from an inquiry, a move or an edit, through its search, to approval or the waiting list.
part of app

pub fn App.start_inquiry(edit self) { @mode = :typing_stay(StayForm.for_inquiry(@cursor.night)) }

pub fn App.start_edit(edit self) {
  (index, stay) = @target() else return
  if stay.status is :checked_out(_) { return @complain("{stay.visit.guest} has checked out.") }
  @mode = :typing_stay(StayForm.for_stay(index, stay.visit))
}

pub fn App.start_move(edit self) {
  claim @book == old @book
  claim never uses files

  (index, stay) = @target() else return
  if stay.is_pinned() {
    reason = match stay.status {
      :booked => "was promised this room"
      :checked_in => "has checked in"
      :checked_out(_) => "has checked out"
    }

    return @complain("{stay.visit.guest} {reason}, and can't be moved.")
  }

  @propose(Proposal(@book, :move(index), none, @today), Origin {})
}

pub fn App.submit_stay(edit self, form: StayForm) {
  claim @book == old @book
  claim never uses files

  visit = form.visit() catch mistake { return @complain(mistake.message) }
  origin = Origin { form }
  index = form.amends else return @inquire(Inquiry { visit, promised: form.promised }, origin)
  stay = @book.stays[index]
  if stay.status is :checked_in and visit.arrival != stay.visit.arrival {
    return @complain("{stay.visit.guest} has checked in, so the arrival can't change.")
  }

  @cursor.go_to(visit.arrival)
  @propose(Proposal(@book, :amend(index, visit), none, @today), origin)
}

// Shows the inquiry's chain, or else its offers.
fn App.inquire(edit self, asked: Inquiry, take origin: Origin) {
  var offer = Proposal(@book, :inquiry(asked), none, @today)
  if offer.outcome is :blocked(_) { offer.find_offers(@book, @today) }
  @cursor.go_to(asked.visit.arrival)
  @propose(offer, origin)
}

// Shows the chain for one of a refusal's offers.
pub fn App.take_offer(edit self, kind: Kind) {
  claim @book == old @book
  claim never uses files

  :approving(refusal, origin) = copy @mode else return
  :inquiry(refused) = refusal.request else return
  by_kind = refusal.offers?.by_kind else return
  chosen = by_kind[Int(kind)] else return
  @inquire(chosen.inquiry, Origin { ..origin, refused })
}

pub fn App.search_for_entry(edit self, entry: Size) {
  claim @book == old @book
  claim never uses files

  asked = @book.waiting[entry]
  if asked.has_lapsed(@today) {
    return @complain("That entry has lapsed, and can only be removed.")
  }

  @inquire(asked, Origin { entry })
}

// Puts the inquiry that's been refused on the waiting list.
pub fn App.add_waiting(edit self) {
  claim @book.stays == (old @book).stays

  :approving(refusal, _) = copy @mode else return
  :inquiry(asked) = refusal.request else return
  var changed = copy @book.value
  changed.add_waiting(asked, @today) catch reason { return @complain(reason.explain()) }
  @commit(changed, "{asked.visit.guest} is on the waiting list.")
}

// Puts the cursor in the lane that the proposal is about.
fn App.propose(edit self, take offer: Proposal, take origin: Origin) {
  @cursor.room = if offer.outcome is :found(plan) {
    plan.after.stays[plan.subject].room
  } else {
    offer.room else @cursor.room
  }

  @mode = :approving(offer, origin)
}

fn App.search_again(edit self, offer: Proposal, choice: RoomId?, take origin: Origin) {
  @propose(
    Proposal { ..Proposal(@book, offer.request, choice, @today), offers: offer.offers },
    origin,
  )
}

// Looks for a chain that opens the lane above or below instead.
pub fn App.try_lane(edit self, lanes: Int) {
  claim @book == old @book
  claim never uses files

  :approving(offer, origin) = copy @mode else return
  @cursor.move_by(lanes, 0)
  @search_again(offer, @cursor.room, origin)
}

// It's the plan's book, without any entry that the plan is for.
spec fn is_on_offer(mode: Mode, book: Book) -> Bool {
  :approving(Proposal { outcome: :found(plan), .. }, origin) = mode else return false
  before = plan.after.waiting
  book.rooms == plan.after.rooms
    and book.stays == plan.after.stays
    and book.canceled_check_outs == plan.after.canceled_check_outs
    and if origin.entry is some(entry) {
      entry < before.size and book.waiting == before[..entry] + before[entry + 1..]
    } else {
      book.waiting == before
    }
}

pub fn App.approve(edit self) {
  // What's saved is the plan on offer, and the book becomes that or stays as it was.
  claim before storage.save(_, saved) { is_on_offer(old @mode, saved) }
  claim is_on_offer(old @mode, @book.value) or (@book == old @book and not storage.save returned _)

  // However long the chain has been on the screen, it moves nobody who may be in their room by now,
  // unless the host has asked to move that very guest.
  claim before storage.save(_, saved) {
    every i, was in (old @book).stays {
      if saved.stays.get(i) is some(now)
          and now.visit.arrival < old @today
          and now.room != was.room {
        old @mode is :approving(offer, _) and offer.request == Request.move(i)
      }
    }
  }

  :approving(offer, origin) = copy @mode else return
  :found(plan) = offer.outcome else return
  if plan.moves_overdue_guest(@book, offer.request, @today) {
    @search_again(offer, offer.room, origin)
    return @complain("Not done: a guest in that chain is now overdue. This is a new search.")
  }

  // One save makes the booking and removes its entry, so the file never has both or neither.
  var changed = copy plan.after.value
  if origin.entry is some(entry) { changed.remove_waiting(entry) }
  @commit(changed, "Done: {proposal.summary(plan, @book)}")
}
