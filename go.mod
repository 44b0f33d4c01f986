module missingcase

go 1.24
