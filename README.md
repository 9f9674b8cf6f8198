# notices

Sends each customer of a credit union one notice of the day's returned checks.
