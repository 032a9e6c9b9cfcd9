// Who may see and do what. Queries and mutations ask here, and don't test the user themselves.
import calls
import ./roles { Role }

pub type Duty = see_claims | decide_claims | keep_log | manage_people

// Keeping the log includes the timetables and the rates.
table has_duty(role: Role, duty: Duty) -> Bool {
  :admin                | _              => true
  :clerk or :controller | :see_claims    => true
  :clerk                | :decide_claims => true
  :controller           | :keep_log      => true
  _                     | _              => false
}

// Only an admin can both make a train late and pay out for it.
claim every role: Role {
  role is :admin or not (has_duty(role, :keep_log) and has_duty(role, :decide_claims))
}

table refusal(duty: Duty) -> Str {
  :see_claims    => "Only staff can see other people's claims."
  :decide_claims => "Only a clerk can decide a claim."
  :keep_log      => "Only a controller can change timetables, times and rates."
  :manage_people => "Only an admin can manage people."
}

pub fn may(rank: Int, duty: Duty) -> Bool { has_duty(roles.with_rank(rank), duty) }

pub fn permit(rank: Int, duty: Duty) {
  if not may(rank, duty) { fail calls.forbidden(refusal(duty)) }
}
