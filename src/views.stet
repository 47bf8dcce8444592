// How a household is shown to itself and to managers.
import json { Json }
import time { Date }
import ./calendar { Day, date_of }
import ./household { Household, RecordedWithdrawal, Status, WithdrawalReason }
import ./stay { Ending, Stay }

pub type Viewer = itself | manager

pub data StayView { joined_on: Date, leaves_on: Date, ending: Ending, rested_on: Date }

// Only managers get `by`. It's doubly optional so that a none is left out, and isn't null.
pub data WithdrawalView { on: Date, reason: WithdrawalReason, by: Text?? }

pub data HouseholdView {
  id: Text,
  region: Text,
  size: Int,
  birth_year: time.Year,
  status: Status,
  answer_by: Date?,
  resumes_on: Date?,
  stays: List<StayView>,
  recorded_withdrawals: List<WithdrawalView>,
}

pub HouseholdView is Json { writes_null = true }

pub fn of_household(id: Str, household: Household, today: Day, viewer: Viewer) -> HouseholdView {
  HouseholdView {
    id,
    region: household.profile.region,
    size: household.profile.size,
    birth_year: household.profile.birth_year,
    status: household.status(today),
    answer_by: if household.has_offer(today) {
      household.answer_by.map(day => date_of(day))
    } else {
      none
    },
    resumes_on: household.current_stay(today)?.resumes_on(today).map(day => date_of(day)),
    stays: household.stays.map(stay => of_stay(stay)),
    recorded_withdrawals: household.recorded_withdrawals.map(it => of_withdrawal(it, viewer)),
  }
}

fn of_stay(stay: Stay) -> StayView {
  StayView {
    joined_on: date_of(stay.start),
    leaves_on: date_of(stay.end),
    ending: stay.ending,
    rested_on: date_of(stay.rested_on()),
  }
}

fn of_withdrawal(record: RecordedWithdrawal, viewer: Viewer) -> WithdrawalView {
  WithdrawalView {
    on: date_of(record.on),
    reason: record.reason,
    by: if viewer is :manager { some(some(record.by)) } else { none },
  }
}
