coffee,tea
bread,cakes
