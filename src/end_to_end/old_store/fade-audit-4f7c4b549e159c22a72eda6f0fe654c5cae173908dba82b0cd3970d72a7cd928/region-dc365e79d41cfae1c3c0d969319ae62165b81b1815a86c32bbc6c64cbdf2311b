ซํbม2แXM{"id":"hill","a":{"lat":50,"lon":8},"b":{"lat":50,"lon":8.02},"margin_db":30}ม2แXS{"id":"vale","a":{"lat":50.01,"lon":8},"b":{"lat":50.01,"lon":8.02},"margin_db":30}ไuถึ^ร<