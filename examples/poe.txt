# United States v. Poe
2026-06-15 indictment
2026-06-15 first appearance
2026-07-20 continuance through 2026-08-31 without findings
