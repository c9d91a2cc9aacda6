
592531259 2885 10 2 2190
