// Cases about eviction after a complaint.
import ../law/cases { Case, Holding }
import ../law/shorthand { cite, day }

pub const decisions: List<Case> = [
  Case {
    id: "sable",
    name: "Sable v Winterbourne",
    court: :south,
    decided: day("1991-04-23"),
    story: "A seamstress, a month behind with her rent, reported bare wiring. Notice to quit "
      + "came nine days after the inspector did.",
    facts: [:quick_notice, :inspector, :rent_owed],
    holdings: [
      Holding {
        point: :motive,
        favors: :tenant,
        rule: "Notice that follows hard on a complaint is presumed to be a reprisal.",
      },
      Holding {
        point: :arrears,
        favors: :tenant,
        rule: "Unpaid rent is no answer if revenge was the real reason.",
      },
    ],
  },
  Case {
    id: "ashgrove",
    name: "Ashgrove v Lim",
    court: :north,
    decided: day("1995-01-31"),
    story: "A father complained on the doorstep about a broken stair, and was given notice "
      + "within the week.",
    facts: [:spoken_complaint, :quick_notice, :children],
    holdings: [
      Holding {
        point: :protection,
        favors: :landlord,
        rule: "Words that are not notice of a fault are not a protected complaint either.",
        relies_on: [cite("harlow", :notice)],
      },
    ],
  },
  Case {
    id: "corrigan",
    name: "Corrigan v Vane",
    court: :tansy,
    decided: day("1998-06-15"),
    story: "A fruit picker owed three months’ rent. Her landlord never minded until she called "
      + "the inspector about the drains.",
    facts: [:rent_owed, :inspector, :children],
    holdings: [
      Holding {
        point: :arrears,
        favors: :tenant,
        rule: "Arrears that were long tolerated cannot be turned into a reason.",
        relies_on: [cite("sable", :arrears)],
      },
    ],
  },
  Case {
    id: "belmont",
    name: "Belmont Row v Achebe",
    court: :kilnhurst,
    decided: day("2001-09-04"),
    story: "A potter spoke about rats at a residents’ meeting. Hers was the only lease in the "
      + "row that was not renewed.",
    facts: [:spoken_complaint],
    holdings: [
      Holding {
        point: :protection,
        favors: :landlord,
        rule: "A speech at a meeting is not a protected complaint.",
        relies_on: [cite("ashgrove", :protection)],
      },
    ],
  },
  Case {
    id: "fairlie",
    name: "Fairlie v Drummond",
    court: :north,
    decided: day("2004-02-17"),
    story: "Two weeks after an inspection, a landlord said that he was selling. He let the house "
      + "again that summer.",
    facts: [:quick_notice, :sale_planned, :inspector],
    holdings: [
      Holding {
        point: :motive,
        favors: :landlord,
        rule: "Timing proves nothing. It is for the tenant to show a landlord’s motive.",
      },
      Holding {
        point: :sale,
        favors: :landlord,
        rule: "A landlord who says that he means to sell is taken at his word.",
      },
    ],
    doubts: [cite("sable", :motive)],
  },
  Case {
    id: "haddad",
    name: "Haddad v Pryce",
    court: :saltmarket,
    decided: day("2007-05-29"),
    story: "A fisherman fell behind in a bad season. The notice came only when he complained "
      + "that the windows wouldn’t lock.",
    facts: [:rent_owed, :children, :quick_notice],
    holdings: [
      Holding {
        point: :arrears,
        favors: :tenant,
        rule: "The poorest tenants need the defense most, and do not lose it by debt.",
        relies_on: [cite("sable", :arrears)],
        adds_reasons: true,
      },
    ],
  },
  Case {
    id: "kestrel",
    name: "Kestrel Homes v Doyle",
    court: :south,
    decided: day("2010-11-09"),
    story: "A tenant who had paid nothing for eight months called the inspector on the eve of "
      + "each hearing.",
    facts: [:rent_owed, :inspector],
    holdings: [
      Holding {
        point: :arrears,
        favors: :landlord,
        rule: "A tenant who owes rent cannot plead that her eviction is a reprisal.",
      },
    ],
    overrules: [cite("sable", :arrears)],
  },
  Case {
    id: "orme",
    name: "Orme v Szabo",
    court: :saltmarket,
    decided: day("2012-07-10"),
    story: "Notice was posted on the same day as the inspector’s report. The landlord called "
      + "that a coincidence.",
    facts: [:quick_notice, :inspector, :children],
    holdings: [
      Holding {
        point: :motive,
        favors: :landlord,
        rule: "Even notice given on the same day raises no presumption.",
        relies_on: [cite("fairlie", :motive)],
      },
    ],
  },
  Case {
    id: "redfern",
    name: "Redfern v Mistry",
    court: :fenwick,
    decided: day("2016-03-21"),
    story: "A landlord who claimed to be selling had no agent, no price and no buyer.",
    facts: [:sale_planned, :spoken_complaint],
    holdings: [
      Holding {
        point: :sale,
        favors: :tenant,
        rule: "A plan to sell must be shown by some step toward a sale.",
      },
    ],
    doubts: [cite("fairlie", :sale)],
  },
  Case {
    id: "tidewell",
    name: "Tidewell v Marchetti",
    court: :north,
    decided: day("2018-10-15"),
    story: "A barber owed six weeks’ rent when he complained of a gas leak. He paid it all "
      + "before the hearing.",
    facts: [:rent_owed, :quick_notice, :children],
    holdings: [
      Holding {
        point: :arrears,
        favors: :landlord,
        rule: "Rent owed on the day of the notice defeats the defense, even if paid later.",
        relies_on: [cite("kestrel", :arrears)],
        adds_reasons: true,
      },
    ],
    overrules: [cite("haddad", :arrears)],
  },
  Case {
    id: "nwosu",
    name: "Nwosu v Halcyon Living",
    court: :supreme,
    decided: day("2021-12-07"),
    story: "Eleven families in one tower called the inspector about the fire doors. All eleven "
      + "had notice by the spring.",
    facts: [:quick_notice, :inspector, :children],
    holdings: [
      Holding {
        point: :motive,
        favors: :tenant,
        rule: "Notice within six months of a complaint is a reprisal unless proved otherwise.",
        relies_on: [cite("sable", :motive)],
        adds_reasons: true,
      },
    ],
    overrules: [cite("fairlie", :motive)],
  },
  Case {
    id: "ingram",
    name: "Ingram v Solano",
    court: :tansy,
    decided: day("2023-09-19"),
    story: "A shepherd told her landlord that the well was foul, and had notice in a fortnight. "
      + "She was ten days behind.",
    facts: [:quick_notice, :rent_owed, :spoken_complaint],
    holdings: [
      Holding {
        point: :motive,
        favors: :tenant,
        rule: "The presumption applies to a farm cottage as it does to a flat.",
        relies_on: [cite("nwosu", :motive)],
      },
      Holding {
        point: :arrears,
        favors: :landlord,
        rule: "Even small arrears defeat the defense.",
        relies_on: [cite("kestrel", :arrears)],
      },
    ],
  },
  Case {
    id: "eastlake",
    name: "Eastlake v Brannigan",
    court: :north,
    decided: day("2025-04-14"),
    story: "A landlord had emptied the same flat three times “for sale”, each time after a "
      + "complaint.",
    facts: [:sale_planned, :inspector],
    holdings: [
      Holding {
        point: :sale,
        favors: :tenant,
        rule: "A landlord who evicts in order to sell must prove that he means to.",
        relies_on: [cite("redfern", :sale)],
        adds_reasons: true,
      },
    ],
    overrules: [cite("fairlie", :sale)],
  },
]
