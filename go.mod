module glue

go 1.23
