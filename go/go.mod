module pageload

go 1.24
