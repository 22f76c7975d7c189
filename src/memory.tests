expect room_within(none) == unlimited
