module pageload

go 1.25
