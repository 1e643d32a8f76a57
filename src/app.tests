// The interface for a journey that a test has set up.
pub fn showing(take journey: Expedition) -> App {
  App { pick: :tractor(journey.order[0]), prospect: stranding.prospect(journey), journey }
}
