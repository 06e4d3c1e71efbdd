// The dancers' numbers, and how their cards stand against those that have been handed out.
import widgets/toasts
import ../rules/dropout
import ../rules/roll
import ./planning
import ./studio

pub live edition_number = studio.parade.edition?.number
pub live entries = roll.entries(studio.parade, planning.show)
pub live upkeep = roll.upkeep(studio.parade, planning.show)
pub live can_hand_out = roll.can_hand_out(studio.parade, planning.show)
pub live is_out_of_numbers = roll.is_out_of_numbers(studio.parade, planning.show)
pub live can_drop_out = dropout.is_allowed(studio.parade, planning.show)

pub fn hand_out() {
  if @can_hand_out {
    studio.set_edition(roll.next_edition(studio.parade, planning.show))
  }
}

pub fn drop_out(number: Int) {
  if not @can_drop_out { return }
  dancer = @entries.first_where(entry => entry.number == number)?.dancer else return
  studio.drop_out(planning.show, dancer)
  toasts.show("No. {number} has dropped out.")
}
