record,value,date
highest_temperature,-3.9,2004-07-09
lowest_temperature,-33.4,2011-07-27
highest_pressure,1021.4,2007-07-02
lowest_pressure,948.0,1999-07-18
highest_wind,74,2015-07-30
highest_gust,78,2009-07-11
highest_gust,96,2015-07-30
warmest_month,-16.8,2007-07
coldest_month,-24.1,2011-07
