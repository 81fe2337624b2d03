--fold start enter checkName
