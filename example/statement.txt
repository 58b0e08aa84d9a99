Premium audit for 2026-01-01 to 2026-12-31

Pay
  rope: Route inspection on ropes                        63,660.00
  office: Clerical work                                  43,020.00
  Excluded: earned outside the policy period                360.00
  Excluded: overtime premium                                120.00
  Excluded: covered by the subcontractor's certificate    9,000.00
  Total                                                 116,160.00

Premium
  rope: 63,660.00 at 18.5 per 100    11,777.10
  office: 43,020.00 at 0.35 per 100     150.57
  Safety program credit                -596.38
  Size discount                        -121.15
  Audited premium                    11,210.14
  Estimated premium, already paid     9,000.00
  Extra premium due                   2,210.14

Missing documents
  Granite Rigging: a workers' compensation certificate, which could save 479.27
    2026-07-01 to 2026-07-05
  Ben Okafor: the rate of their overtime pay, which could save 239.64
    2026-01-01 to 2026-12-31
  Ana Roca: time records that match the hours paid, which could save 200.62
    2026-06-08 to 2026-06-14
  With all of these, the premium could fall to 10,290.62.
