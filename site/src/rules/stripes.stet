// Gathers the sorted notes into stripes, and says which of them are phantoms.
import ./ear
import ./notes { Note, Player }
import ./weave { Weave, is_in_played_order }

// The claims write out a phantom's numbers, so that a slip in one of them here fails a proof.

// Fewer notes than this aren't a tune.
const shortest_phantom = 4

// A stripe stands apart from the rest if it leaves out at least 3 of the latest 12 notes.
const latest_notes = 12
const fewest_left_out = 3

// A player has a fair share of a stripe with at least 2 of its latest 8 notes.
const share_notes = 8
const fair_share = 2

// A stripe's pitch is the average of its last few notes.
const pitch_notes = 5

// A shared stripe has both players in it but hides nothing, as when it's simply all that they play.
pub type Kind = solo(Player) | mostly(Player) | shared | phantom

pub type Stripe { pub readonly id: Int, pub readonly notes: List<Note>, pub readonly kind: Kind }
  claim @notes.size > 0
  claim if @kind == :phantom {
    of_latest_eight(@notes, :partner) >= 2 and of_latest_eight(@notes, :you) >= 2
  }
  claim if @kind is :solo(player) {
    every note in @notes { note.player == player }
  }

  // It's mostly one player's just if it has four notes and the other is in it without a fair share.
  claim (@kind == :mostly(:partner)) == is_barely_in(@notes, :you)
  claim (@kind == :mostly(:you)) == is_barely_in(@notes, :partner)

  // Nobody is told that a stripe is mostly theirs while the other player has as much of it.
  claim if @kind is :mostly(player) { 2 * of_latest_eight(@notes, player) > min(@notes.size, 8) }

spec fn of_latest_eight(members: [Note], player: Player) -> Int {
  members[max(0, members.size - 8)..].count(note => note.player == player)
}

spec fn is_barely_in(members: [Note], player: Player) -> Bool {
  members.size >= 4
    and (any note in members { note.player == player })
    and of_latest_eight(members, player) < 2
}

// It has a fair share from each player and at least four notes, and leaves out three of the latest
// twelve.
spec fn is_hidden_tune(stripe: Stripe, played: [Note]) -> Bool {
  of_latest_eight(stripe.notes, :partner) >= 2
    and of_latest_eight(stripe.notes, :you) >= 2
    and stripe.notes.size >= 4
    and played[max(0, played.size - 12)..].count(note => note.stripe != stripe.id) >= 3
}

pub fn gather(woven: Weave) -> List<Stripe> {
  // Every note belongs to exactly one stripe.
  claim every note in woven.notes { result.count(stripe => stripe.notes.has(note)) == 1 }

  // Each stripe keeps its notes in played order, which also means that none is in it twice.
  claim every stripe in result { is_in_played_order(stripe.notes) }

  // No stripe shows a note that nobody played.
  claim every stripe in result {
    every note in stripe.notes { woven.notes.has(note) and note.stripe == stripe.id }
  }

  // A highlight names a stripe by its id, so no two may share one.
  claim every later in 0..result.size {
    every earlier in 0..later { result[earlier].id != result[later].id }
  }

  // No phantom goes unnamed.
  claim every stripe in result {
    (stripe.kind == :phantom) == is_hidden_tune(stripe, woven.notes)
  }

  var found = List<Stripe>()
  for i, note in woven.notes {
    invariant every seen in woven.notes[..i] {
      any stripe in found { stripe.id == seen.stripe }
    }

    invariant every other in woven.notes {
      found.count(stripe => stripe.notes.has(other))
        == (if found.any(stripe => stripe.id == other.stripe) { 1 } else { 0 })
    }

    if not found.any(stripe => stripe.id == note.stripe) { found.push(stripe_of(woven, note)) }
  }

  found
}

fn stripe_of(woven: Weave, member: Note) -> Stripe {
  proved require woven.notes.has(member)

  members = members_of(woven, member.stripe)
  left_out = last(woven.notes, latest_notes).count(note => note.stripe != member.stripe)
  Stripe { id: member.stripe, notes: members, kind: kind_of(members, left_out) }
}

fn members_of(woven: Weave, stripe: Int) -> List<Note> {
  claim every note in woven.notes { result.has(note) == (note.stripe == stripe) }
  claim every note in result { woven.notes.has(note) and note.stripe == stripe }
  claim is_in_played_order(result)

  woven.notes.filter(note => note.stripe == stripe)
}

fn kind_of(members: [Note], left_out: Int) -> Kind {
  if members.all(note => note.player == :partner) { return :solo(:partner) }
  if members.all(note => note.player == :you) { return :solo(:you) }
  if members.size < shortest_phantom { return :shared }

  latest = last(members, share_notes)
  if latest.count(note => note.player == :you) < fair_share { return :mostly(:partner) }
  if latest.count(note => note.player == :partner) < fair_share { return :mostly(:you) }
  if left_out >= fewest_left_out { :phantom } else { :shared }
}

fn last(members: [Note], count: Size) -> [Note] { members[max(0, members.size - count)..] }

// The stripes that a note could still join, from the highest to the lowest.
pub fn sounding(stripes: [Stripe], now: Int) -> List<Stripe> {
  // The number is written out, so that a slip in `ear.patience_ms` fails this proof.
  claim is_permutation(
    result,
    stripes.filter(stripe => stripe.notes.any(note => now - note.at <= 1600)),
  )

  stripes
    .filter(stripe => stripe.notes.any(note => now - note.at <= ear.patience_ms))
    .sorted_by(stripe => -stripe.pitch())
}

// Where the stripe has lately been on the xylophone, in tenths of a bar.
pub fn Stripe.pitch(self) -> Int {
  latest = last(@notes, pitch_notes)
  10 * latest.sum(note => note.bar) / latest.size
}

pub fn Stripe.notes_by(self, player: Player) -> Int { @notes.count(note => note.player == player) }
