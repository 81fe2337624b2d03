--fold enter
