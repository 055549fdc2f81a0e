corridor,street,direction,free_km_per_hour,note
Market to school,2,forward,50,High Street
Market to school,4,forward,30,School Hill
