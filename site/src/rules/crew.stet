// The boats in the race. The player sails Upepo.
pub table Crew | title: Str | color: Literal {
  upepo        | "Upepo"    | "#ffc94d"
  nyota        | "Nyota"    | "#ff7a66"
  bahati       | "Bahati"   | "#63d9a4"
  subira       | "Subira"   | "#b79bff"
}

pub const player = Crew.upepo
