test "a name suits a packet definition, and can't be a formula" {
  expect FieldName.of(each("v", "_raw", "imu.gyro-x_2", "a".repeat(100))) is not none
  expect FieldName.of(each("", "=a", "+a", "-a", "@a", "1a", "a b", "a,b", "é", "a".repeat(101)))
    is none
}
