import json { Json }

// A point or a direction in the plane, in millimeters. As on a drawing, y points up.
pub data Vec { x: F64, y: F64 }
pub Vec is vector
pub Vec is Json

pub fn Vec.new(x: F64, y: F64) -> Vec { Vec { x, y } }

// The unit vector that's this many radians counterclockwise from the x axis.
pub fn Vec.toward(angle: F64) -> Vec { Vec(angle.cos(), angle.sin()) }

pub fn Vec.dot(self, other: Vec) -> F64 { @x * other.x + @y * other.y }

// This is positive if `other` points to the left of self.
pub fn Vec.cross(self, other: Vec) -> F64 { @x * other.y - @y * other.x }

pub fn Vec.length(self) -> F64 { @dot(self).sqrt() }

pub fn Vec.distance(self, other: Vec) -> F64 { (other - self).length() }

pub fn Vec.unit(self) -> Vec { self / @length() }

pub fn Vec.round_to(self, places: Int) -> Vec { Vec(@x.round_to(places), @y.round_to(places)) }

// The same vector, turned a quarter turn to the left.
pub fn Vec.left(self) -> Vec { Vec(-@y, @x) }

pub fn Vec.angle(self) -> F64 { @y.atan2(@x) }

// How far to turn left to face along `other`, from -pi to pi.
pub fn Vec.turn_to(self, other: Vec) -> F64 { @cross(other).atan2(@dot(other)) }
