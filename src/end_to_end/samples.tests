// Lines and inputs that the tests of several subjects use.

pub const contest_line = "2027-01-16T18:58:00Z :contest K2ROV/R JAN\n"
pub const first_line = "2027-01-16T19:00:00Z K1ABC 144 FN31 FN42\n"
pub const second_line = "2027-01-16T19:01:00Z K1ABD 144 FN31 FN42\n"

pub const two_contacts = """
  2027-01-02T19:00:00Z K1ABC/R 144 FN31 FN42
  2027-01-02T19:01:00Z W2XYZ 432 FN31 FN20

  """
pub const two_contacts_greeting = """
  2 contacts in the log. Score 4 (2 points x 2 mults)
  You are in FN31.

  """

pub const two_entries = ":grid FN31\nK1ABC 144 FN42\nW2XYZ 144 FN42"

// There are only two, so that generated contacts often collide.
pub table Station | call: Str {
  fixed           | "K1ABC"
  rover           | "K1ABC/R"
}
