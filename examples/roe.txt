# United States v. Roe
2026-06-01 indictment
2026-06-01 first appearance
2026-06-15 disputed continuance through 2026-07-06 with findings: crowded calendar
2026-07-01 disputed motion filed: detain
2026-07-10 motion decided: detain
2026-07-10 trial set for 2026-09-02
