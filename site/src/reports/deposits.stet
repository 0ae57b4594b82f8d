// Cases about a deposit that was kept.
import ../law/cases { Case, Holding }
import ../law/shorthand { cite, day }

pub const decisions: List<Case> = [
  Case {
    id: "abara",
    name: "Abara v Finch",
    court: :supreme,
    decided: day("1990-11-20"),
    story: "After twelve years, a teacher lost her whole deposit to worn stair carpet and "
      + "yellowed walls.",
    facts: [:long_tenancy, :repainting],
    holdings: [
      Holding {
        point: :wear,
        favors: :tenant,
        rule: "A deposit answers for proven damage. Ordinary wear is what the rent pays for.",
      },
    ],
  },
  Case {
    id: "thackeray",
    name: "Thackeray Lets v Osei",
    court: :north,
    decided: day("1993-06-08"),
    story: "An agent with no record of the flat’s condition charged for scratched doors, and "
      + "added the cleaning fee in the lease.",
    facts: [:no_inventory, :cleaning_clause, :pet],
    holdings: [
      Holding {
        point: :inventory,
        favors: :landlord,
        rule: "A landlord’s recollection is proof enough of how the home was let.",
      },
      Holding {
        point: :cleaning,
        favors: :landlord,
        rule: "A tenant who signs for a fixed cleaning fee must pay it.",
      },
    ],
  },
  Case {
    id: "delacroix",
    name: "Delacroix v Hume",
    court: :south,
    decided: day("1997-09-15"),
    story: "A landlord held a violinist’s deposit for five months, over damage that he could "
      + "neither list nor date.",
    facts: [:no_inventory, :late_return],
    holdings: [
      Holding {
        point: :inventory,
        favors: :tenant,
        rule: "With no inventory, there is nothing to measure damage against.",
      },
      Holding {
        point: :penalty,
        favors: :tenant,
        rule: "A deposit returned late is owed twice over, whatever the excuse.",
      },
    ],
    doubts: [cite("thackeray", :inventory)],
  },
  Case {
    id: "rook",
    name: "Rook v Pemberton",
    court: :fenwick,
    decided: day("2000-03-27"),
    story: "A deposit came back nine days late because the landlord had been in hospital.",
    facts: [:late_return],
    holdings: [
      Holding {
        point: :penalty,
        favors: :tenant,
        rule: "Illness does not excuse a late return.",
        relies_on: [cite("delacroix", :penalty)],
      },
    ],
  },
  Case {
    id: "garrick",
    name: "Garrick Mews v Sato",
    court: :saltmarket,
    decided: day("2002-12-02"),
    story: "A landlord remembered the walls as freshly painted. The tenant, who kept a cat, "
      + "remembered them otherwise.",
    facts: [:no_inventory, :repainting, :pet],
    holdings: [
      Holding {
        point: :inventory,
        favors: :landlord,
        rule: "Where memories differ, the owner’s may be preferred.",
        relies_on: [cite("thackeray", :inventory)],
      },
    ],
  },
  Case {
    id: "whitlock",
    name: "Whitlock v Amari",
    court: :north,
    decided: day("2006-04-19"),
    story: "A couple leaving after eight years waited seven weeks for their deposit, and lost "
      + "their next flat for want of it.",
    facts: [:late_return, :long_tenancy],
    holdings: [
      Holding {
        point: :penalty,
        favors: :tenant,
        rule: "The southern rule on late deposits applies in the north too.",
        relies_on: [cite("delacroix", :penalty), cite("rook", :penalty)],
      },
    ],
  },
  Case {
    id: "brightwater",
    name: "Kaur v Brightwater",
    court: :south,
    decided: day("2008-07-01"),
    story: "A chef left her flat spotless, and had photographs to show it. The agent took the "
      + "standard cleaning fee anyway.",
    facts: [:cleaning_clause, :late_return],
    holdings: [
      Holding {
        point: :cleaning,
        favors: :tenant,
        rule: "A fee that is charged whether or not there was any loss is void.",
        relies_on: [cite("abara", :wear), cite("delacroix", :penalty)],
      },
    ],
    doubts: [cite("thackeray", :cleaning)],
  },
  Case {
    id: "varga",
    name: "Varga v Stonebridge",
    court: :supreme,
    decided: day("2012-02-28"),
    story: "Three tenants in a row were charged for the same stained carpet. No inventory had "
      + "been taken for any of them.",
    facts: [:no_inventory, :pet],
    holdings: [
      Holding {
        point: :inventory,
        favors: :tenant,
        rule: "A landlord who took no inventory can make no deduction.",
        relies_on: [cite("delacroix", :inventory)],
        adds_reasons: true,
      },
    ],
    overrules: [cite("thackeray", :inventory)],
  },
  Case {
    id: "mbeki",
    name: "Mbeki v Larkin",
    court: :saltmarket,
    decided: day("2013-08-22"),
    story: "A deposit was sent on time, but to a closed account. It reached the tenant a month "
      + "later.",
    facts: [:late_return, :cleaning_clause],
    holdings: [
      Holding {
        point: :penalty,
        favors: :tenant,
        rule: "The penalty is owed even when the delay was an honest slip.",
        relies_on: [cite("whitlock", :penalty)],
      },
    ],
  },
  Case {
    id: "juniper",
    name: "Juniper v Oakes",
    court: :kilnhurst,
    decided: day("2016-01-12"),
    story: "A widower kept a spaniel for ten years, with permission. He was billed for the "
      + "scuffs along the hall.",
    facts: [:pet, :long_tenancy, :repainting],
    holdings: [
      Holding {
        point: :wear,
        favors: :tenant,
        rule: "Where a pet is allowed, its ordinary marks are ordinary wear.",
        relies_on: [cite("abara", :wear)],
      },
    ],
  },
  Case {
    id: "holloway",
    name: "Holloway Estates v Dacosta",
    court: :supreme,
    decided: day("2018-05-09"),
    story: "A bank holiday made a deposit one day late, and the tenant claimed it twice over.",
    facts: [:late_return],
    holdings: [
      Holding {
        point: :penalty,
        favors: :landlord,
        rule: "A penalty is owed only if the deposit was kept in bad faith.",
      },
    ],
    overrules: [cite("delacroix", :penalty)],
  },
  Case {
    id: "ferris",
    name: "Ferris v Nakamura",
    court: :tansy,
    decided: day("2021-01-18"),
    story: "A farmhand was charged for professional cleaning of a cottage that had been dirty "
      + "when he took it.",
    facts: [:cleaning_clause, :no_inventory],
    holdings: [
      Holding {
        point: :inventory,
        favors: :tenant,
        rule: "Photographs taken after a tenant moved in are not an inventory.",
        relies_on: [cite("varga", :inventory)],
      },
      Holding {
        point: :cleaning,
        favors: :tenant,
        rule: "Calling a fee “professional cleaning” does not save it.",
        relies_on: [cite("brightwater", :cleaning)],
      },
    ],
  },
  Case {
    id: "crane",
    name: "Crane Wharf v Ellery",
    court: :north,
    decided: day("2023-06-26"),
    story: "A tenant with two rabbits disputed a fixed cleaning fee. The landlord held the whole "
      + "deposit until that was settled.",
    facts: [:cleaning_clause, :late_return, :pet],
    holdings: [
      Holding {
        point: :penalty,
        favors: :landlord,
        rule: "Holding a deposit during an honest dispute is not bad faith.",
        relies_on: [cite("holloway", :penalty)],
      },
      Holding {
        point: :cleaning,
        favors: :landlord,
        rule: "In the north, an agreed cleaning fee is still enforced.",
        relies_on: [cite("thackeray", :cleaning)],
      },
    ],
    doubts: [cite("brightwater", :cleaning)],
  },
]
