// Decides whose interviews count as independent, and adds up each kind.
import ../share/comparison { Comparison, Counts, Tally }
import ../share/survey { Answer, Asker }
import ./access { Entry }
import ./rounds { Round }
import ./state { Posting }

// Who handed out aid where. That's anyone who is already `on_record`, or who says so in any of
// these interviews.
pub fn find_distributors(entries: [Entry], on_record: [Posting]) -> Set<Posting> {
  claim every posting: Posting {
    result.has(posting) == handed_out_aid(posting, entries, on_record)
  }

  var distributors = Set.of(on_record)
  for entry in entries {
    if entry.interview.asker is :distributor { distributors.add(entry.posting()) }
  }

  distributors
}

pub fn counts_as(entry: Entry, distributors: Set<Posting>) -> Asker {
  if distributors.has(entry.posting()) { :distributor } else { :independent }
}

// Some of a village's interviews, by the kind that they count as.
pub data Heard { to_distributors: List<Entry>, to_listeners: List<Entry> }

// Give this the interviews of all rounds, since a distributor in one is a distributor in all.
pub fn heard_in(village_id: Str, entries: [Entry], on_record: [Posting]) -> Heard {
  Heard {
    to_distributors: heard_by(:distributor, village_id, entries, on_record),
    to_listeners: heard_by(:independent, village_id, entries, on_record),
  }
}

pub fn Heard.during(self, round: Round) -> Heard {
  Heard {
    to_distributors: @to_distributors.filter(it => round.has(it.interview.date)),
    to_listeners: @to_listeners.filter(it => round.has(it.interview.date)),
  }
}

pub fn Heard.by_distributor(self, worker_id: Str) -> Tally {
  claim adds_up(result, @to_distributors.filter(it => it.worker_id == worker_id))

  tally(@to_distributors.filter(it => it.worker_id == worker_id))
}

pub fn Heard.complaints(self) -> Int {
  @to_distributors.count(it => it.interview.is_complaint())
    + @to_listeners.count(it => it.interview.is_complaint())
}

pub fn Heard.compare(self) -> Comparison {
  claim adds_up(result.distributors, @to_distributors)
    and adds_up(result.independent, @to_listeners)

  // A village is never shown as satisfied on distributors' interviews alone.
  claim if result.finding is :satisfied {
    @to_listeners.size >= 5
      and 5 * @to_listeners.count(it => it.interview.enough == :yes) >= 4 * @to_listeners.size
      and 5 * @to_listeners.count(it => it.interview.fair == :yes) >= 4 * @to_listeners.size
  }

  claim result == comparison.compare(result.distributors, result.independent)

  // A gap is reported with five interviews of each kind, and never with fewer.
  claim (result.gap is not none) == (@to_distributors.size >= 5 and @to_listeners.size >= 5)

  comparison.compare(tally(@to_distributors), tally(@to_listeners))
}

fn heard_by(asker: Asker, village_id: Str, entries: [Entry], on_record: [Posting]) -> List<Entry> {
  claim identical(
    result[..],
    entries.filter(it => was_heard(it, village_id, asker, entries, on_record))[..],
  )

  distributors = find_distributors(entries, on_record)
  entries.filter(
    it => it.interview.village_id == village_id and counts_as(it, distributors) == asker
  )
}

fn tally(entries: [Entry]) -> Tally {
  claim adds_up(result, entries)

  Tally {
    interviews: entries.size,
    enough: count_answers(entries, entry => entry.interview.enough),
    fair: count_answers(entries, entry => entry.interview.fair),
  }
}

fn count_answers(entries: [Entry], answer_of: fn(Entry) -> Answer) -> Counts {
  Counts {
    yes: entries.count(entry => answer_of(entry) == :yes),
    partly: entries.count(entry => answer_of(entry) == :partly),
    no: entries.count(entry => answer_of(entry) == :no),
  }
}

// ## What the claims mean
// These say the same as the code above, slowly and plainly, and share none of it.

pub spec fn handed_out_aid(posting: Posting, entries: [Entry], on_record: [Posting]) -> Bool {
  on_record.has(posting) or any entry in entries {
    (entry.interview.village_id, entry.worker_id) == posting
      and entry.interview.asker is :distributor
  }
}

pub spec fn was_heard(
  entry: Entry,
  village_id: Str,
  asker: Asker,
  entries: [Entry],
  on_record: [Posting],
) -> Bool {
  entry.interview.village_id == village_id
    and handed_out_aid((entry.interview.village_id, entry.worker_id), entries, on_record)
      == (asker is :distributor)
}

pub spec fn adds_up(totals: Tally, entries: [Entry]) -> Bool {
  totals.interviews == entries.size
    and totals.enough.yes == entries.count(it => it.interview.enough == :yes)
    and totals.enough.partly == entries.count(it => it.interview.enough == :partly)
    and totals.enough.no == entries.count(it => it.interview.enough == :no)
    and totals.fair.yes == entries.count(it => it.interview.fair == :yes)
    and totals.fair.partly == entries.count(it => it.interview.fair == :partly)
    and totals.fair.no == entries.count(it => it.interview.fair == :no)
}
