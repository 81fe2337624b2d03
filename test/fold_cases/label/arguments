--fold total
