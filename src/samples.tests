// Drafts for tests.

// Random text seldom defines anything, so generated drafts are made of the pieces of real ones.
const pieces: List<Text> = [
  "\n",
  "\n\n",
  "\r\n",
  " ",
  ". ",
  ", ",
  ";",
  ":",
  "(",
  ")",
  "“",
  "”",
  "\"",
  "'",
  "-",
  "[",
  "]",
  "Fund",
  "Funds ",
  "Fee ",
  "Fund Fee ",
  "Société ",
  "the ",
  "of ",
  "and ",
  "this ",
  "L.P.",
  "Act ",
  "\n1. ",
  "\n1.1 ",
  "\n2. ",
  "\nArticle I\n",
  "\nSchedule A\n",
  "\n(a) ",
  "Section ",
  "1",
  "\n(h) ",
  "\n(i) ",
  "(i)",
  "\n(ii) ",
  "\n(b)",
  "\n• ",
  "clause ",
  "1.1",
  " equal to ",
  "RESOLVED ",
  "\n“Fund” means ",
  "\n“Fee” means ",
  "“Fund Fee” means ",
  " means ",
  "(the “Fee”)",
  " has the meaning ",
  "In this Section, ",
  "for purposes of ",
  "\n\n[Names: ",
  "\n1.1A ",
  "\nArticle One",
  "\nExhibit A-1",
  ":\n1. cash;",
  "\n1. Definitions\n",
  "\n“control” means ",
  "\n\n[Accepted: ",
  "\n[Accepted: ",
  "Unused: Fee",
  "Missing: Fund]",
  ", where ",
  "this definition",
  "the following terms ",
  "apply in ",
  " – ",
  "\n65 Broadway\n",
  "\n2 June 2027",
  "Prior ",
  "Schedule ",
  "; and\n",
  "\n“Fee; Cost” means ",
]

pub fn draft_of(choices: [u8]) -> Text {
  choices.map(choice => pieces[choice % pieces.size][..]).join("")
}

// The two definitions of "Control" have the same title, and reach different clauses.
pub const two_controls = """
  1. Definitions

  "Affiliate" means one under common Control. For purposes of this definition, "Control" means votes.

  "Subsidiary" means one under its Control. For purposes of this definition, "Control" means shares.

  2. It pays each Affiliate.

  3. It owns each Subsidiary.
  """

pub const partners = """
  1. "Limited Partner" means a holder of shares.
  2. "Limited Partner Committee" means three Limited Partners.
  3. Limited Partners. A Limited Partner may see a Limited Partner's account, but no other limited partner may.
  4. It is agreed that NO LIMITED PARTNER IS LIABLE FOR ANY DEBT.
  5. The Limited Partner Committee meets at Harbor Limited Partner Services LLC.
  """

pub const charges = """
  1. "Fee" means ten dollars.
  2. "Cost" means one dollar.
  3. "Net Charge" means two dollars.
  4. For purposes of this Section, "Levy" means a tax. It pays the Levy and the Fee.
  5. It pays the Net Fee, the Net Charge and the Cost.
  """

pub const management_fee = """
  1. "Fee" means ten dollars.
  2. It pays the Fee.
  3. It may waive the Management Fee.
  """

pub const reserve = """
  1. "Fee" means ten dollars.
  2. "Reserve" means one dollar.
  3. It pays the Fee at the Prime Rate.
  """

pub const commitments = """
  1. "Unfunded Commitment" means the sum not yet paid.
  2. It may call a Remaining Commitment.
  3. It reports all Remaining Commitments.
  4. For purposes of this Section, "Balance" means the rest. It keeps the Balance.
  """
