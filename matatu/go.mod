module example.com/matatu

go 1.23
