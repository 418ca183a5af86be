// The tests in scenes/ call this to run the real main on a simulated network, disk and clock.
import server/scenarios

pub const lab_token = "0123456789abcdef0123456789abcdef"
pub const second_lab_token = "fedcba9876543210fedcba9876543210"

pub fn with_server(scenario: fn()) {
  scenarios.run(
    main,
    settings: ["--listen", "127.0.0.1:8090", "LAB_TOKENS=ada:{lab_token},bo:{second_lab_token}"],
    scenario,
  )
}
