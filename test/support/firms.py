"""SQL that fills the database for the scripts in test/."""


# Companies 1 to 5,000 are one group, which is in 200 markets, and so are 5,001 to 10,000. The next
# 1,000 are a chain of owners. The people share 200,000 bookings, over ten years and the next.
def large_firm(people):
    return f"""
insert into market (name, name_key) select n, n from generate_series(1, 10000) n;
insert into company (name, name_key) select n, n from generate_series(1, 50000) n;
insert into presence select n, '2000-01-01', array[n % 200 + 1] from generate_series(1, 50000) n;
insert into presence select n, current_date + n % 700, array[n % 199 + 1]
  from generate_series(1, 50000, 10) n;
insert into ownership select n, current_date + 300 - n % 5000, (n - 1) / 5000 * 5000 + 1
  from generate_series(1, 10000) n where n % 5000 <> 1;
insert into ownership select n, '2000-01-01', n - 1 from generate_series(10002, 11000) n;
insert into person (name) select n from generate_series(1, {people}) n;
insert into engagement (client_id, title, first_day, last_day, waiting_days)
  select n * 7919 % 50000 + 1, n, current_date + 365 - n % 4000, current_date + 367 - n % 4000, 365
  from generate_series(1, 40000) n;
insert into booking (engagement_id, person_id, first_day, last_day, status)
  select id, (id * 31 + seat * 401) % {people} + 1, first_day, last_day, 'booked'
  from engagement, generate_series(1, 5) seat;
insert into engagement (client_id, title, first_day, last_day, waiting_days)
  select n * 7907 % 50000 + 1, n, current_date + n % 365, current_date + n % 365, 365
  from generate_series(1, 3000) n;
analyze market, company, presence, ownership, person, engagement, booking
"""
