// What the firm supplies at year's end. The firm is the business that's being audited.
part records_checks, records_terms

import json { Json }
import time { Date }
import ./employee { Employee }
import ./names
import ./period { Period }
import ./policy { Code, Policy }
import ./subcontractor { Certificate, Subcontractor }
import ./wage { Hours }

pub data Records is Json {
  employees: List<Employee> = [],
  subcontractors: List<Subcontractor> = [],
}
