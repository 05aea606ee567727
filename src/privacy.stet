// Proves that a graduate learns nothing but what's their own. Nothing calls this code. It covers
// the exports that a graduate can call on the firm's records, so add any new one here.
import calls { Seen }
import time { YearMonth }
import server/backend { Now, Tx, User }
import ../share/india
import ./access
import ./account
import ./checks { Check, Said }
import ./state { State }

// Whether two firms' records agree on what's this user's own: their account, the offer to their
// address, its intake and its replies. Everyone else's rows may differ in any way, and so may every
// note. This doesn't use access.stet, or a mistake there would change the rule along with the code.
spec fn look_alike(a: State, b: State, user: User) -> Bool {
  a.accounts.row(user.id) == b.accounts.row(user.id)
    and a.is_practice == b.is_practice
    and every id: Text {
      if is_theirs(a, user, id) or is_theirs(b, user, id) { agree_on_offer(a, b, id) }
    }
}

spec fn is_theirs(db: State, user: User, offer_id: Text) -> Bool {
  db.offers.row(offer_id) is some(offer) and db.accounts.row(user.id)?.address == offer.address
}

spec fn agree_on_offer(a: State, b: State, id: Text) -> Bool {
  a.offers.row(id) is some(offer)
    and identical(b.offers.row(id), some(offer))
    and a.intakes.row(offer.intake_id) == b.intakes.row(offer.intake_id)
    and every month: YearMonth {
      identical(a.replies.row((id, month)), b.replies.row((id, month)))
    }
}

// A refusal can give a secret away too, so those are compared as well.
type Sent<T, E> = reply(T) | refusal(E)

fn sent<T, E>(call: fn() -> T fails E) -> Sent<T, E> {
  :reply(call() catch failure { return :refusal(failure) })
}

// Each query sends the user the same from either firm.
pub fn queries_show_only_their_own(a: State, b: State, user: User, now: Now) -> ProofOnly<Bool>
    fails nothing {
  proved require look_alike(a, b, user)
  claim result

  // These steps show that each firm finds the same offer, and the same replies to it.
  (own_a, own_b) = (access.own_offer(a, user), access.own_offer(b, user))
  prove identical(own_a, own_b)
  if own_a is some((id, offer)) {
    months = offer.added_on.year_month().through(india.date(now).year_month())
    proof map_same(
      months,
      month => (month, access.own_reply(a, user, id, month)),
      month => (month, access.own_reply(b, user, id, month)),
    )
    (replies_a, replies_b) =
      (access.own_replies(a, user, id, months), access.own_replies(b, user, id, months))
    prove identical(replies_a, replies_b)
  }

  in_a = sent(() => (account.me(user, a), checks.mine(user, a, now)))
  in_b = sent(() => (account.me(user, b), checks.mine(user, b, now)))
  proof_only(identical(in_a, in_b))
}

// The records still look alike afterward, so the queries tell them nothing then either.
pub fn answering_tells_nothing(
  edit a: State,
  edit b: State,
  user: User,
  edit tx: Tx,
  seen: Seen<Check>,
  said: Said,
) -> ProofOnly<Bool> fails nothing {
  proved require look_alike(a, b, user)
  claim result

  (own_a, own_b) = (access.own_offer(a, user), access.own_offer(b, user))
  prove identical(own_a, own_b)
  in_a = sent(() => checks.answer(user, edit a, edit tx, seen, said))
  in_b = sent(() => checks.answer(user, edit b, edit tx, seen, said))
  proof_only(identical(in_a, in_b) and look_alike(a, b, user))
}
