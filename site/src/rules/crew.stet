// The boats in the race. Each has a color for the dusk, and a darker ink for the chart's paper.
pub table Crew | title: Str | color: Literal | ink: Literal {
  upepo        | "Upepo"    | "#ffc94d"      | "#d18a00"
  nyota        | "Nyota"    | "#ff7a66"      | "#d1402c"
  bahati       | "Bahati"   | "#63d9a4"      | "#16885a"
  subira       | "Subira"   | "#b79bff"      | "#7150cf"
}

pub const player = Crew.upepo
