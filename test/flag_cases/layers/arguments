run restart
