# Four school terms a year.
#          Mon  Tue  Wed  Thu  Fri  Sat  Sun
2026-01-05 home home home home home home home
2026-01-12 home home home home home home home
2026-01-19 home home home home home home home
2026-01-26 home home home home home home home
2026-02-02 away away away away away home home
2026-02-09 away away away away away home home
2026-02-16 away away away away away home home
2026-02-23 away away away away away home home
2026-03-02 away away away away away home home
2026-03-09 away away away away away home home
2026-03-16 away away away away away home home
2026-03-23 away away away away away home home
2026-03-30 away away away away home home home
2026-04-06 home home home home home home home
2026-04-13 home home home home home home home
2026-04-20 away away away away away home home
2026-04-27 away away away away away home home
2026-05-04 away away away away away home home
2026-05-11 away away away away away home home
2026-05-18 away away away away away home home
2026-05-25 away away away away away home home
2026-06-01 home away away away away home home
2026-06-08 away away away away away home home
2026-06-15 away away away away away home home
2026-06-22 away away away away away home home
2026-06-29 away away away away away home home
2026-07-06 away away away away away home home
2026-07-13 home home home home home home home
2026-07-20 home home home home home home home
2026-07-27 away away away away away home home
2026-08-03 away away away away away home home
2026-08-10 away away away away away home home
2026-08-17 away away away away away home home
2026-08-24 away away away away away home home
2026-08-31 away away away away away home home
2026-09-07 away away away away away home home
2026-09-14 away away away away away home home
2026-09-21 away away away away away home home
2026-09-28 home home home home home home home
2026-10-05 home home home home home home home
2026-10-12 away away away away away home home
2026-10-19 away away away away away home home
2026-10-26 away away away away away home home
2026-11-02 away away away away away home home
2026-11-09 away away away away away home home
2026-11-16 away away away away away home home
2026-11-23 away away away away away home home
2026-11-30 away away away away away home home
2026-12-07 away away away away away home home
2026-12-14 away away away away home home home
2026-12-21 home home home home home home home
2026-12-28 home home home home home home home
2027-01-04 home home home home home home home
2027-01-11 home home home home home home home
2027-01-18 home home home home home home home
2027-01-25 home home home home home home home
2027-02-01 away away away away away home home
2027-02-08 away away away away away home home
2027-02-15 away away away away away home home
2027-02-22 away away away away away home home
2027-03-01 away away away away away home home
2027-03-08 away away away away away home home
2027-03-15 away away away away away home home
2027-03-22 away away away away away home home
2027-03-29 away away away away away home home
2027-04-05 away away away away away home home
2027-04-12 home home home home home home home
2027-04-19 home home home home home home home
2027-04-26 away away away away away home home
2027-05-03 away away away away away home home
2027-05-10 away away away away away home home
2027-05-17 away away away away away home home
2027-05-24 away away away away away home home
2027-05-31 away away away away away home home
2027-06-07 home away away away away home home
2027-06-14 away away away away away home home
2027-06-21 away away away away away home home
2027-06-28 away away away away away home home
2027-07-05 away away away away away home home
2027-07-12 home home home home home home home
2027-07-19 home home home home home home home
2027-07-26 away away away away away home home
2027-08-02 away away away away away home home
2027-08-09 away away away away away home home
2027-08-16 away away away away away home home
2027-08-23 away away away away away home home
2027-08-30 away away away away away home home
2027-09-06 away away away away away home home
2027-09-13 away away away away away home home
2027-09-20 away away away away away home home
2027-09-27 home home home home home home home
2027-10-04 home home home home home home home
2027-10-11 away away away away away home home
2027-10-18 away away away away away home home
2027-10-25 away away away away away home home
2027-11-01 away away away away away home home
2027-11-08 away away away away away home home
2027-11-15 away away away away away home home
2027-11-22 away away away away away home home
2027-11-29 away away away away away home home
2027-12-06 away away away away away home home
2027-12-13 away away away away home home home
2027-12-20 home home home home home home home
2027-12-27 home home home home home home home
