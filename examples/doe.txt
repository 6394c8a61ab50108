# United States v. Doe
2026-03-02 indictment
2026-03-09 arraignment
2026-03-20 motion filed: suppress
2026-04-10 motion submitted: suppress
2026-05-22 motion decided: suppress
2026-05-01 continuance through 2026-06-01 with findings: new counsel needs time to prepare
2026-06-10 competency exam ordered
2026-07-15 competency decided
2026-07-06 codefendant delay began: Roe in hospital
2026-07-24 codefendant delay ended: Roe in hospital
2026-08-03 continuance through 2026-08-14 without findings
2026-08-24 motion filed: dismiss count 2
