.badge { font-style: normal }
