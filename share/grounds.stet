// Why a worker counts as a distributor in a village. Any one reason is enough, and a coordinator is
// shown all of them, so that a slip of the worker's own can't hide a colleague's listing.
import ./survey { Asker }

pub data Grounds { says_so: Bool, retracted_at: Moment?, listed_at: Moment? }

pub fn Grounds.counts_as(self) -> Asker {
  is_on_record = @retracted_at is not none or @listed_at is not none
  if @says_so or is_on_record { :distributor } else { :independent }
}
