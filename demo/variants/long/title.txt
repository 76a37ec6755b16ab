Join millions of people today
