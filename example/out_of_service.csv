station,reason
Farm,stuck wind sensor
