// What the cases are about. An issue is made of points, and a court rules on one point at a time.

pub table Issue | title: Str | phrase: Str {
  repairs       | "Repairs"  | "rent withheld over disrepair"
  deposit       | "Deposits" | "a deposit that was kept"
  eviction      | "Eviction" | "eviction after a complaint"
}

// Each question is worded so that the tenant wants the answer to be yes.
pub table Point | issue: Issue | title: Str    | question: Str {
  withholding   | :repairs     | "Withholding" | "May she withhold rent until the repair is done?"
  notice        | :repairs     | "Notice"      | "Is a spoken complaint notice enough?"
  damp          | :repairs     | "Damp"        | "Is damp the landlord’s to cure?"
  spending      | :repairs     | "Spending"    | "May she spend the rent that she holds back?"
  wear          | :deposit     | "Wear"        | "Is ordinary wear the landlord’s cost?"
  inventory     | :deposit     | "Inventory"   | "Does a claim fail without an inventory?"
  penalty       | :deposit     | "Penalty"     | "Is a penalty owed for any late return?"
  cleaning      | :deposit     | "Cleaning"    | "Is a flat cleaning fee void?"
  motive        | :eviction    | "Motive"      | "Is a quick eviction presumed to be revenge?"
  protection    | :eviction    | "Protection"  | "Is an informal complaint protected?"
  arrears       | :eviction    | "Arrears"     | "Does her defense survive unpaid rent?"
  sale          | :eviction    | "Sale"        | "Must a landlord prove a plan to sell?"
}

pub table Fact     | title: Str {
  mold             | "Damp or mold"
  no_heating       | "No heating"
  leak             | "Leaking roof or pipes"
  children         | "Children at home"
  spoken_complaint | "Complaint not in writing"
  rent_spent       | "Withheld rent was spent"
  no_inventory     | "No inventory"
  long_tenancy     | "Long tenancy"
  late_return      | "Returned late"
  cleaning_clause  | "Cleaning clause"
  repainting       | "Charged for repainting"
  pet              | "Kept a pet"
  quick_notice     | "Notice within weeks"
  inspector        | "Inspector called"
  rent_owed        | "Rent owed"
  sale_planned     | "Landlord says it’s for sale"
}

// The point's name as it's used within a sentence.
pub fn Point.term(self) -> Text { @title.lower_ascii() }

pub fn Issue.points(self) -> List<Point> { Point.all.filter(point => point.issue == self) }

// The facts by which cases on this issue can be compared.
pub fn Issue.facts(self) -> List<Fact> {
  match self {
    :repairs => [:mold, :no_heating, :leak, :children, :spoken_complaint, :rent_spent]
    :deposit => [:no_inventory, :long_tenancy, :late_return, :cleaning_clause, :repainting, :pet]
    :eviction => [
      :quick_notice, :inspector, :spoken_complaint, :rent_owed, :sale_planned, :children,
    ]
  }
}

expect Issue.deposit.points() == [:wear, :inventory, :penalty, :cleaning]
expect Fact.all.all(fact => Issue.all.any(issue => issue.facts().has(fact)))
