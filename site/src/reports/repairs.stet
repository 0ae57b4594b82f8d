// Cases about rent withheld over disrepair. Some also rule on other issues.
import ../law/cases { Case, Holding }
import ../law/shorthand { cite, day }

pub const decisions: List<Case> = [
  Case {
    id: "harlow",
    name: "Harlow v Brandt Estates",
    court: :north,
    decided: day("1989-03-14"),
    story: "A night nurse went a winter without a boiler. She told the caretaker in November, "
      + "wrote to the owner in January, and then stopped paying.",
    facts: [:no_heating, :spoken_complaint, :children],
    holdings: [
      Holding {
        point: :withholding,
        favors: :tenant,
        rule: "Rent is the price of a fit home, and may be withheld while the home is unfit.",
      },
      Holding {
        point: :notice,
        favors: :landlord,
        rule: "A complaint counts only from the day that it is put in writing.",
      },
    ],
  },
  Case {
    id: "pike",
    name: "Pike v Corvane Lettings",
    court: :south,
    decided: day("1992-10-06"),
    story: "Black mold covered a basement flat after nine years. The agent blamed the tenant’s "
      + "laundry, and charged him for new paint throughout.",
    facts: [:mold, :long_tenancy, :repainting],
    holdings: [
      Holding {
        point: :damp,
        favors: :landlord,
        rule: "Condensation comes of how a tenant lives, and is the tenant’s to manage.",
      },
      Holding {
        point: :wear,
        favors: :tenant,
        rule: "Paint that has faded with the years is no charge on a deposit.",
        relies_on: [cite("abara", :wear)],
      },
    ],
  },
  Case {
    id: "marsh",
    name: "Marsh v Tolliver",
    court: :north,
    decided: day("1996-05-21"),
    story: "A father of three kept back five months’ rent over a wet bedroom wall, and spent it "
      + "on beds and winter coats.",
    facts: [:mold, :children, :rent_spent],
    holdings: [
      Holding {
        point: :damp,
        favors: :tenant,
        rule: "Damp is a fault in the building unless the landlord proves otherwise.",
      },
      Holding {
        point: :spending,
        favors: :tenant,
        rule: "Rent that is rightly withheld is the tenant’s own money, to spend as needed.",
      },
    ],
  },
  Case {
    id: "dunmore",
    name: "Dunmore Holdings v Reyes",
    court: :kilnhurst,
    decided: day("1999-02-09"),
    story: "A baker rang the office eleven times about a leaking roof, and never wrote. The "
      + "office kept a log of every call.",
    facts: [:leak, :spoken_complaint],
    holdings: [
      Holding {
        point: :notice,
        favors: :landlord,
        rule: "Telephone calls are not notice, however many there are.",
        relies_on: [cite("harlow", :notice)],
      },
    ],
  },
  Case {
    id: "ibsen",
    name: "Ibsen v Calloway",
    court: :south,
    decided: day("2001-07-17"),
    story: "A pensioner whose radiators had failed used her rent to buy and run electric "
      + "heaters.",
    facts: [:no_heating, :rent_spent],
    holdings: [
      Holding {
        point: :spending,
        favors: :tenant,
        rule: "A tenant need not account for rent that she has withheld.",
        relies_on: [cite("marsh", :spending)],
      },
    ],
  },
  Case {
    id: "quayle",
    name: "Quayle v Lindqvist",
    court: :saltmarket,
    decided: day("2003-04-02"),
    story: "Rain came through a docker’s kitchen ceiling for a year. He paid half his rent until "
      + "the roof was mended.",
    facts: [:leak, :mold],
    holdings: [
      Holding {
        point: :withholding,
        favors: :tenant,
        rule: "Part of the rent may be withheld when part of the home is unusable.",
        relies_on: [cite("harlow", :withholding)],
      },
    ],
  },
  Case {
    id: "novak",
    name: "Novak v Stroud Property",
    court: :fenwick,
    decided: day("2005-11-28"),
    story: "A mother moved her asthmatic son to a guest house while mold spread, and paid for "
      + "the room out of the rent.",
    facts: [:mold, :children, :rent_spent],
    holdings: [
      Holding {
        point: :spending,
        favors: :tenant,
        rule: "Withheld rent may go toward somewhere else to sleep.",
        relies_on: [cite("ibsen", :spending)],
      },
    ],
  },
  Case {
    id: "sandoval",
    name: "Sandoval v Hythe",
    court: :tansy,
    decided: day("2007-08-13"),
    story: "Mold returned each autumn to a cottage with painted-shut windows. The landlord sent "
      + "a leaflet about airing rooms.",
    facts: [:mold, :children],
    holdings: [
      Holding {
        point: :damp,
        favors: :landlord,
        rule: "Seasonal mold is condensation, and so is not disrepair.",
        relies_on: [cite("pike", :damp)],
      },
    ],
  },
  Case {
    id: "greyfriars",
    name: "Greyfriars Trust v Bell",
    court: :supreme,
    decided: day("2009-06-18"),
    story: "A tenant withheld fourteen months’ rent over a burst pipe. When only three months "
      + "were allowed, he had nothing left to pay with.",
    facts: [:leak, :rent_spent],
    holdings: [
      Holding {
        point: :spending,
        favors: :landlord,
        rule: "Disputed rent must be set aside. A tenant who spends it is in arrears.",
      },
    ],
    overrules: [cite("marsh", :spending)],
  },
  Case {
    id: "wexcombe",
    name: "Wexcombe v Tran",
    court: :south,
    decided: day("2011-01-25"),
    story: "A family without heat for six weeks stopped paying. The court was sorry for them, "
      + "and refused to follow the northern rule.",
    facts: [:no_heating, :children],
    holdings: [
      Holding {
        point: :withholding,
        favors: :landlord,
        rule: "A tenant must go on paying, and sue for the repair separately.",
      },
    ],
    doubts: [cite("harlow", :withholding)],
  },
  Case {
    id: "okafor",
    name: "Okafor v Meridian Homes",
    court: :supreme,
    decided: day("2014-09-30"),
    story: "A cleaner showed the agent her dead boiler during an inspection. Nothing was mended, "
      + "and three weeks later she was told to leave.",
    facts: [:no_heating, :spoken_complaint, :quick_notice],
    holdings: [
      Holding {
        point: :notice,
        favors: :tenant,
        rule: "A landlord who knows of a fault has notice of it, however he was told.",
      },
      Holding {
        point: :protection,
        favors: :tenant,
        rule: "A tenant needs no particular form of words to be protected from reprisal.",
      },
    ],
    overrules: [cite("harlow", :notice)],
  },
  Case {
    id: "castellan",
    name: "Castellan Rents v Moss",
    court: :north,
    decided: day("2017-03-07"),
    story: "A student withheld rent over a rotten bathroom floor. He saved most of it, but spent "
      + "two months’ worth on fees.",
    facts: [:mold, :leak, :rent_spent],
    holdings: [
      Holding {
        point: :withholding,
        favors: :tenant,
        rule: "In the north, the right to withhold survives the duty to set rent aside.",
        relies_on: [cite("harlow", :withholding)],
      },
      Holding {
        point: :spending,
        favors: :landlord,
        rule: "Whatever part of the rent was spent is owed at once.",
        relies_on: [cite("greyfriars", :spending)],
      },
    ],
    doubts: [cite("wexcombe", :withholding)],
  },
  Case {
    id: "adeyemi",
    name: "Adeyemi v Longacre",
    court: :south,
    decided: day("2020-02-11"),
    story: "Surveyors traced the mold in a whole block to missing insulation. Every tenant had "
      + "been told that it was their cooking.",
    facts: [:mold, :children],
    holdings: [
      Holding {
        point: :damp,
        favors: :tenant,
        rule: "A home must be able to stay dry under ordinary living.",
        relies_on: [cite("marsh", :damp)],
        adds_reasons: true,
      },
    ],
    overrules: [cite("pike", :damp)],
  },
  Case {
    id: "lowell",
    name: "Lowell Court v Petrakis",
    court: :saltmarket,
    decided: day("2022-05-16"),
    story: "A taxi driver paid a plumber out of his rent after a month without heat, and sent "
      + "the landlord the receipt.",
    facts: [:no_heating, :rent_spent],
    holdings: [
      Holding {
        point: :spending,
        favors: :landlord,
        rule: "Rent spent on the repair itself has still not been set aside.",
        relies_on: [cite("greyfriars", :spending)],
      },
    ],
  },
  Case {
    id: "yilmaz",
    name: "Yilmaz v Ashby",
    court: :kilnhurst,
    decided: day("2024-10-03"),
    story: "A mother left voice messages about the mold in her baby’s room. The landlord "
      + "listened to them, and said that they didn’t count.",
    facts: [:mold, :children, :spoken_complaint],
    holdings: [
      Holding {
        point: :notice,
        favors: :tenant,
        rule: "A voice message is notice once it has been heard.",
        relies_on: [cite("okafor", :notice)],
      },
      Holding {
        point: :damp,
        favors: :tenant,
        rule: "Mold in a child’s bedroom calls for repair without delay.",
        relies_on: [cite("marsh", :damp), cite("adeyemi", :damp)],
      },
    ],
  },
]
