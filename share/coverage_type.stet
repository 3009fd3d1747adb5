// The types of insurance. Each is required and counted by itself.

pub table CoverageType | label: Str {
  general              | "General liability"
  auto                 | "Auto liability"
  workers              | "Workers' compensation"
  professional         | "Professional liability"
}
