expect dollars(0) == "$0.00"
expect dollars(123_405) == "$1,234.05"
expect dollars(-7) == "−$0.07"

expect percent_of(1005, 10) == 101
expect percent_of(1004, 10) == 100
expect percent_of(999, 100) == 999
