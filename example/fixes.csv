kind,name,for,city
venue,ACL Live,Moody Theater,Austin
act,21 Pilots,Twenty One Pilots,
city,Brooklyn,New York,
opener,Luna Vega,Muse,
