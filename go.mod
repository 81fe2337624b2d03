module glue

go 1.24
